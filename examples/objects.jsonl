{"title": "Blue and white bowl", "maker": "Jingdezhen kilns", "date": "c. 1720", "materials": "porcelain, cobalt", "location": "Gallery 2", "location_is_public": true}
{"title": "Sugar bowl", "maker": "Hester Bateman", "date": "1784", "materials": "silver", "location": "Vault 3, shelf 12"}
{"title": "Teapot", "maker": "Hester Bateman", "date": "1790", "materials": "silver, pearwood", "location": "Gallery 5", "location_is_public": true}
{"title": "The Great Wave", "maker": "Katsushika Hokusai", "date": "1831", "materials": "ink, paper", "location": "Print store, drawer 40"}
{"title": "Melencolia I", "maker": "Albrecht Dürer", "date": "1514", "materials": "ink, paper", "location": "Gallery 2", "location_is_public": true}
{"title": "Offering bowl", "materials": "gold", "location": "Vault 1", "location_is_public": false}
