// The three people on a film, and what belongs to each of them.

pub table Part | title: Str | work: Str {
  editor       | "Editor"   | "shots"
  director     | "Director" | "moments"
  composer     | "Composer" | "music"
}
