.filming { display: grid; grid-template-columns: minmax(0, 1fr) 26rem; align-items: start; gap: 2rem }

.watched { display: flex; flex-wrap: wrap; gap: 0.2rem 1.1rem; margin-top: 0.15rem; font-size: 0.8rem }
.watched > span { display: inline-flex; flex-wrap: wrap; align-items: center; gap: 0.3rem }

@media (width < 62rem) {
  .filming { grid-template-columns: minmax(0, 1fr) }
}
