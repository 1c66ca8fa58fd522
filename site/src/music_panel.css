.fields.cue { grid-auto-flow: row; grid-template-columns: repeat(3, minmax(0, 1fr)) }

@container (width < 21rem) {
  .fields.cue { grid-template-columns: repeat(2, minmax(0, 1fr)) }
}

.advice, .no-advice { align-content: center; min-height: 2rem }
