source,branch,weight
Japan Trench,whole,0.6
Japan Trench,whole/frequent,1/3
Japan Trench,whole/rare,2/3
Japan Trench,segments,0.4
Outer rise,steep,0.5
Outer rise,shallow,0.5
Chile,only,1
