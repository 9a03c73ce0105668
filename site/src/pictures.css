svg {
  display: block;
  width: 100%;
  max-width: 4.5rem;
  stroke: #33414f;
  stroke-width: 1.4;
  stroke-linejoin: round;
  stroke-linecap: round;
}

.bare { fill: none }
.brick { fill: #cf7a5c }
.steel { fill: #b9c4ce }
.green { fill: #78a98b }
.wood { fill: #b08a5e }
.plaster { fill: #fbf4e4 }
.lit { fill: #ffdc7a }

@media screen and (prefers-color-scheme: dark) {
  svg { stroke: #b4c2d1 }
  .brick { fill: #8c4a35 }
  .steel { fill: #52606e }
  .green { fill: #38634a }
  .wood { fill: #75573a }
  .plaster { fill: #6b6658 }
  .lit { fill: #d9a92f }
}
