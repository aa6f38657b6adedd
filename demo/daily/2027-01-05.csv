id,member,date,kind,amount,category,refund_of
p1,ann,2027-01-05,purchase,100.00,groceries,
