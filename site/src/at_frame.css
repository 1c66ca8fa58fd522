/* The page isn't told when Stet is asking about the frame, so these look for its question, which is
   the field's message when that has buttons. They hide its sentence then, and TheirNumber otherwise. */
:global(.where):has(+ .their-number) :global(> div .field-error:has(button) > :first-child) { display: none }
:global(.where:not(:has(> div .field-error button))) + .their-number { display: none }
