/* Where the notices lie. src/state/notices.stet says what they are. */

/* A notice that can be taken down has a blank button. */
.toast button:empty { display: none }

/* The notice of a lost change stays, so it's no wider than the leaf. */
.toasts.lost-change { max-width: 14.5rem }

/* Only a wide desktop has room for notices in its header. */
@media (width >= 72rem) and (height > 32rem) {
  .toasts { --toasts-inset: 0.5rem auto auto 50%; translate: -50% }
}

/* Everywhere else they keep to the foot, and the leaf can scroll clear of the one that stays. */
@media (width < 72rem), (height <= 32rem) {
  :root:has(.toasts.lost-change) {
    &, .leaf { scroll-padding-bottom: 7rem }
    .leaf { padding-bottom: 7rem }
    .toasts { --toasts-inset: auto 0.6rem 0.5rem auto }
  }
}
