path { fill: none; stroke-linecap: round; }

.casing { stroke: #5d5340; stroke-width: 9; }
.surface { stroke: #fffaf0; stroke-width: 5.5; }

.bridge .casing { stroke-width: 14; stroke-dasharray: 2.5 5; stroke-linecap: butt; }
.bridge .surface { stroke: #ffe9b8; }

.crossing .casing { stroke: none; }
.crossing .surface { stroke: #e8fbff; stroke-width: 4; stroke-dasharray: 1 9; }
