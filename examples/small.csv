supplier,invoice,kind,quantity,unit_price,tax_rate,net,tax,gross
Acme,101,line,3,0.71,20,2.13,,
Acme,101,line,3,0.71,20,2.13,,
Acme,101,total,,,,4.26,0.85,5.11
Acme,102,line,1,1.03,20,1.03,,
Acme,102,line,1,1.03,20,1.03,,
Acme,102,total,,,,2.06,0.41,2.47
Acme,103,line,3,7.15,20,24.15,,
Acme,103,total,,,,24.15,4.83,28.98
Acme,104,line,3,0.71,20,2.13,,
Acme,104,line,1,4.18,20,4.18,,
Acme,104,total,,,,6.31,1.27,7.58
