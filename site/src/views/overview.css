.pair { display: grid; grid-template-columns: minmax(0, 1fr) 23rem; gap: 1.25rem }

@media (width < 62rem) {
  .pair { grid-template-columns: minmax(0, 1fr) }
}
