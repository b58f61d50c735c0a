town,point
久慈 Kuji,P1
宮古 Miyako,P2
宮古 Miyako,P3
石巻 Ishinomaki,P4
