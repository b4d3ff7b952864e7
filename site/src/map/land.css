.reef { fill: light-dark(#2b7f9e, #123f58); }
.shallows { fill: light-dark(#4fa9b8, #1a5a70); }
.beach { fill: light-dark(#efe2b8, #8f8a6a); }
.fields { fill: light-dark(#b9d394, #456b4c); }
.woods { fill: light-dark(#a2c582, #3b6044); }
.hills { fill: light-dark(#8cb672, #32553d); }
