# Notes

## Open questions
- **Which wire format?** SPEC.md names none, so a feed is a file with one JSON object on each line.
- **May the wire bring withdrawn text back?** SPEC.md says "never", so within a story it can't, even
  in a later piece. The cost is that if a paragraph was sent twice and one copy is withdrawn, both
  go. To restore a paragraph, the wire has to reword it or start a new story.
- **How does a desk learn that the last piece is missing?** It can't from the numbers alone. A gap
  shows only once a later number has arrived.

## Rules that must always hold
1. The same pieces give me the same story, in whatever order they arrived, and however often.
2. I never see withdrawn text as current, even in a search excerpt.
3. If a piece is missing, the story says that it's incomplete, and names the number.
4. If a paragraph that I printed no longer stands word for word, it's on my list of changes.
5. A bookmark that I was told is saved is never lost, even if a colleague saves one at the same time.
