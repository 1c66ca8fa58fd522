.add-shot { grid-template-columns: 1fr 5.5rem auto }
.add-shot > button { margin-top: 1.6rem }
.kept { margin: 0 }

/* A refusal names moments, and so does the question about a drop. */
#trim { overflow-wrap: anywhere }
