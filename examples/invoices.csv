supplier,invoice,kind,description,quantity,unit_price,discount_percent,discount_amount,tax_rate,net,tax,gross
Acme Tools,A-101,line,Bolts,3,3.35,10,1.00,20,9.05,,
Acme Tools,A-101,line,Washers,7,0.71,,,20,4.97,,
Acme Tools,A-101,line,Manual,1,12.49,,,5,12.49,,
Acme Tools,A-101,total,,,,,,,26.51,3.42,29.93
Acme Tools,A-102,line,Hinges,3,0.71,,,20,2.13,,
Acme Tools,A-102,line,Latches,3,0.71,,,20,2.13,,
Acme Tools,A-102,line,Screws,250,0.0425,,,20,10.63,,
Acme Tools,A-102,total,,,,,,,14.89,2.98,17.87
Acme Tools,A-103,line,Sandpaper,3,0.71,,,20,2.13,,
Acme Tools,A-103,line,Glue,1,4.18,,,20,4.18,,
Acme Tools,A-103,total,,,,,,,6.31,1.27,7.58
Acme Tools,A-104,line,Drill bits,4,6.20,,,20,24.80,,
Acme Tools,A-104,line,Clamps,3,7.15,,,20,24.15,,
Acme Tools,A-104,total,,,,,,,48.95,9.79,58.74
Acme Tools,A-105,line,Tape,1,1.03,,,20,1.03,,
Acme Tools,A-105,line,Twine,1,1.03,,,20,1.03,,
Acme Tools,A-105,total,,,,,,,2.06,0.41,2.47
Corner Cafe,77,line,Coffee,3,3.33,,,20,,,9.99
Corner Cafe,77,line,Sandwiches,4,5.25,,,5,,,21.00
Corner Cafe,77,subtotal,,,,,,,,,30.99
Corner Cafe,77,discount,,,,10,3.10,,,,
Corner Cafe,77,rate,,,,,,20,7.49,1.50,
Corner Cafe,77,rate,,,,,,5,18.00,0.90,
Corner Cafe,77,total,,,,,,,,,27.89
