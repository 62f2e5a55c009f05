.scene { display: block; width: 100%; height: auto }
.moon { fill: #f4ecd0 }
.house { fill: #34427a }
.dark { fill: #161d3d }
.lit { fill: #ffc861 }
.truck { fill: #8e9ac4 }
.wheel { fill: #0d1228; stroke: #34427a; stroke-width: 3 }
.sound { fill: none; stroke: #ff9245; stroke-width: 4; stroke-linecap: round }
