action,supplier,invoice,flag,step,row,gap_min,gap_max,overcharge_min,overcharge_max,evidence
query,Acme Tools,A-104,UNEXPLAINED,line 2 net,14,3.24,3.24,3.24,3.24,3
harmless,Acme Tools,A-103,BREAKS,total tax,12,0.01,0.01,0.01,0.01,3
ok,Acme Tools,A-101,,,,0.00,0.00,0.00,0.00,3
ok,Acme Tools,A-102,,,,0.00,0.00,0.00,0.00,3
ok,Acme Tools,A-105,,,,0.00,0.00,0.00,0.00,3
ok,Corner Cafe,77,,,,0.00,0.00,0.00,0.00,1
