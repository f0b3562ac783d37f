/* The page has five layouts, and every window gets just one. A rem here is 16 pixels.

     Layout           Width in rem     Height in rem     The leaf is
     desktop          over 56          over 32           beside the picture
     tablet           over 36, to 56   over 32           under it
                      (or any height, if it's under 40 wide)
     upright phone    up to 36         any               under it
     sideways phone   40 or more       over 22, to 32    beside it
     short phone      40 or more       up to 22          beside it, under the header

   No layout undoes another. Each lays the page out for itself, and may resize the parts, whose own
   sheets have their usual sizes. Its rules are written under `.page`, so that they outrank those. */

.page { display: grid; min-height: 100dvh; margin-inline: auto }
.page > header { display: flex; flex-wrap: wrap; align-items: center; gap: 0.25rem 0.5rem }

/* The picture, the ruler and the buttons take their width from this, and can't widen it. */
.playground { container-type: inline-size; display: grid; grid-template-columns: minmax(0, 1fr) }

/* Desktop. The picture is as large as it can be while its buttons still fit in the window. The leaf
   is beside it, takes its height from it, and scrolls. */
@media (width > 56rem) and (height > 32rem) {
  .page {
    --leaf-width: 23rem;
    max-width: calc(max(100dvh - 13rem, 24rem) * 1.6 + var(--leaf-width) + 3.5rem);
    padding: 0.75rem 1.25rem 1rem;
    align-content: center;
    gap: 0.75rem;

    h1 { font-size: 1.75rem }
    main { display: grid; grid-template-columns: minmax(0, 1fr) var(--leaf-width); gap: 1rem }
    .playground { align-content: start; gap: 0.75rem }
    .leaf { contain: size }
  }
}

/* On a tablet or an upright phone, the leaf is under the picture, and the page scrolls. */
@media (width < 40rem), (width <= 56rem) and (height > 32rem) {
  .page {
    max-width: 46rem;
    align-content: start;

    h1 { font-size: 1.3rem }
    main { display: grid; grid-template-columns: minmax(0, 1fr); gap: 1rem }
    .playground { align-content: start; gap: 0.75rem }
  }

  /* Tablet. */
  @media (width > 36rem) {
    .page { padding: 0.75rem 0.6rem 1rem; gap: 0.75rem }
  }

  /* Upright phone. The header, the swing's buttons and the ruler's words each take two rows. */
  @media (width <= 36rem) {
    .page {
      padding: 0.4rem 0.6rem 1rem;
      gap: 0.5rem;

      & > header { display: grid; grid-template-columns: 1fr auto auto; gap: 0 0.25rem }
      .score { grid-area: 2 / 1; margin: 0 }
      .secrets-switch { grid-area: 2 / 2 / auto / span 2; justify-self: end }

      .controls { grid-template-columns: 1fr 1fr; gap: 0.5rem }
      .controls button { font-size: 1rem }
      .controls button:is(:first-child, :last-child) { order: -1 }
      .ruler { grid-template-columns: repeat(6, 1fr) 1.7fr repeat(6, 1fr); gap: 1px }
      .mark { font-size: 0.7rem; line-height: 1.15; white-space: normal; word-spacing: 100vw }
      .mark:is(.troubled, .rescued)::after { inset: -0.5rem auto auto calc(50% - 0.42rem); width: 0.84rem; font-size: 0.55rem; line-height: 0.84rem }

      /* A trail needs the whole width. */
      .notebook { padding-inline: 0.8rem }
      .notebook .swing { grid-template-columns: minmax(0, 1fr); gap: 2px }
    }
  }
}

/* On a phone that's on its side, the leaf is beside the picture, and nothing else scrolls. The
   ruler and the buttons are as small as they go. */
@media (width >= 40rem) and (height <= 32rem) {
  .page {
    align-content: center;

    .leaf { contain: size; gap: 0.5rem; padding: 0.8rem }
    .leaf h2 { font-size: 1.4rem }

    .controls { grid-template-columns: repeat(4, auto); gap: 0.25rem }
    .controls button { min-height: 2.25rem; gap: 0.2rem; padding: 0 0.2rem; font-size: 0.78rem; line-height: 1.15 }
    .ruler { gap: 1px }
    .mark { padding: 0.35rem 0; font-size: min(0.68rem, 3.1cqw) }
    .mark:is(.troubled, .rescued)::after { width: 0.84rem; font-size: 0.55rem; line-height: 0.84rem }

    @container (width <= 23rem) {
      .controls svg { display: none }
    }
  }

  /* Sideways phone. The header is one row, across the top. */
  @media (height > 22rem) {
    .page {
      padding: 0.25rem 0.6rem 0.5rem;
      gap: 0.25rem;

      h1 { font-size: 1.3rem }
      main { display: grid; grid-template-columns: min((100dvh - 8rem) * 1.6, 62%) minmax(0, 1fr); gap: 0.6rem }
      .playground { align-content: start; gap: 0.35rem }
    }
  }

  /* Short phone. The header is two rows, over the leaf, or the picture would be too small for its
     pins. */
  @media (height <= 22rem) {
    .page {
      grid-template: auto 1fr / min((100dvh - 5rem) * 1.6, 100% - 19rem) minmax(0, 1fr);
      padding: 0.25rem 0.6rem;
      gap: 0.25rem 0.6rem;

      & > header { grid-area: 1 / 2; display: grid; grid-template-columns: 1fr auto auto; gap: 0 0.25rem }
      .score { grid-area: 2 / 1; margin: 0 }
      .secrets-switch { grid-area: 2 / 2 / auto / span 2; justify-self: end }

      h1 { font-size: 1.1rem }
      main { display: contents }
      .playground { grid-area: 1 / 1 / span 2; align-content: center; gap: 0.25rem }
    }
  }
}
