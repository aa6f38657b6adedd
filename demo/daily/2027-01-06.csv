id,member,date,kind,amount,category,refund_of
p2,ann,2027-01-06,purchase,50.00,groceries,
p3,bo,2027-01-06,purchase,19.99,books,
