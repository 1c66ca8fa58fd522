aside { container-type: inline-size; padding-top: .5rem }

/* In one column, the controls for someone's own part come before the hit list. */
@media (width < 68rem) {
  .leads { order: -1 }
}
