{"title":"San Isidro drill","village":{"places":[{"id":1,"name":"Baybay","spot":{"x":545,"y":480},"role":{"neighborhood":[{"id":21,"name":"Reyes","size":6},{"id":22,"name":"Bautista","size":5},{"id":23,"name":"Ocampo","size":4},{"id":24,"name":"Salonga","size":7},{"id":25,"name":"Lim","size":3},{"id":26,"name":"Dizon","size":4}]}},{"id":2,"name":"Riverside","spot":{"x":330,"y":470},"role":{"neighborhood":[{"id":27,"name":"Mercado","size":5},{"id":28,"name":"Aquino","size":6},{"id":29,"name":"Tan","size":4},{"id":30,"name":"Villar","size":7},{"id":31,"name":"Ramos","size":3}]}},{"id":3,"name":"Bukid","spot":{"x":115,"y":385},"role":{"neighborhood":[{"id":32,"name":"Magsino","size":6},{"id":33,"name":"Flores","size":5},{"id":34,"name":"Castro","size":4}]}},{"id":4,"name":"Isla Puti","spot":{"x":800,"y":330},"role":{"neighborhood":[{"id":35,"name":"Dagat","size":6},{"id":36,"name":"Navarro","size":4},{"id":37,"name":"Pascual","size":5},{"id":38,"name":"Soriano","size":3},{"id":39,"name":"Alon","size":7},{"id":40,"name":"Cruz","size":2}]}},{"id":5,"name":"Isla Gamay","spot":{"x":775,"y":125},"role":{"neighborhood":[{"id":41,"name":"Abrenica","size":5},{"id":42,"name":"Gomez","size":3},{"id":43,"name":"Santos","size":6},{"id":44,"name":"Yap","size":4}]}},{"id":6,"name":"Hill School","spot":{"x":235,"y":155},"role":{"shelter":20}},{"id":7,"name":"Chapel","spot":{"x":510,"y":215},"role":{"shelter":60}},{"id":8,"name":"Market","spot":{"x":365,"y":280},"role":"junction"},{"id":9,"name":"Rice Mill","spot":{"x":140,"y":255},"role":"junction"}],"routes":[{"id":10,"kind":"road","from":1,"to":2,"limit":90},{"id":11,"kind":"bridge","from":2,"to":8,"limit":70},{"id":12,"kind":"road","from":2,"to":3,"limit":90},{"id":13,"kind":"bridge","from":3,"to":9,"limit":70},{"id":14,"kind":"road","from":9,"to":6,"limit":90},{"id":15,"kind":"road","from":8,"to":6,"limit":90},{"id":16,"kind":"road","from":8,"to":7,"limit":80},{"id":17,"kind":"crossing","from":1,"to":7,"limit":50},{"id":18,"kind":"crossing","from":4,"to":7,"limit":50},{"id":19,"kind":"crossing","from":5,"to":7,"limit":50},{"id":20,"kind":"crossing","from":4,"to":5,"limit":50}],"fleet":[{"seats":16,"base":7},{"seats":10,"base":7},{"seats":8,"base":7}]},"storm":{"keyframes":[{"minute":0,"eye":{"x":965,"y":570},"radius":150,"peak":80},{"minute":190,"eye":{"x":880,"y":520},"radius":280,"peak":130},{"minute":340,"eye":{"x":690,"y":390},"radius":400,"peak":160},{"minute":480,"eye":{"x":400,"y":130},"radius":460,"peak":170}]},"trips":[],"worse":{"earlier":45,"wider":20}}
