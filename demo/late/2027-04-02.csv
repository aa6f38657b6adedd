id,member,date,kind,amount,category,refund_of
r1,ann,2027-04-02,refund,30.00,,p1
