source,branch,scenario,rate
Japan Trench,,trench/m8.0,1/80
Japan Trench,whole/frequent,trench/m9.0,1/500
Japan Trench,whole/rare,trench/m9.0,1/1000
Japan Trench,whole,trench/m9.2,1/3000
Japan Trench,segments,trench/north-m8.5,1/400
Japan Trench,segments,trench/south-m8.5,1/600
Outer rise,steep,outer-rise/steep,1/550
Outer rise,shallow,outer-rise/shallow,1/550
Chile,,chile/m8.8,1/100
Chile,,chile/m9.5,1/300
