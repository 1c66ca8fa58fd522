.add-shot { grid-template-columns: 1fr 5.5rem auto }
.add-shot > button { margin-top: 1.6rem }
.name-and-length { grid-template-columns: 1fr 7rem }
.kept { margin: 0 }
