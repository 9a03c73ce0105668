.person { display: grid; grid-template-columns: auto minmax(0, 1fr) auto; gap: 0 0.75rem }
.buttons { display: flex; flex-wrap: wrap; gap: 0 0.5rem }

/* The buttons go under the name, and the first one's word lines up with it. */
@media (width <= 960px) {
  .person { grid-template-columns: auto minmax(0, 1fr) }
  .buttons { grid-column: 2; gap: 0; margin-inline: -0.4rem }
  .buttons button { padding-inline: 0.4rem }
}
