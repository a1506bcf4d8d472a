# Notes

## Open questions
- **What format is the archive in?** The spec doesn't say. The command reads and writes TMX, which
  translation tools import and export.
- **What if a paragraph's tags are already unbalanced in the archive?** Nobody can tell how far such
  formatting reaches, so the paragraph stays whole and is reported. The tag without a partner is
  written as `<it>`, which is TMX's element for that, so every `<bpt>` still has its `<ept>`.
- **Do two paragraphs with no client belong to the same client?** We assume not, so their pairs are
  never combined.

## Rules that must always hold
1. Joining a paragraph's pieces gives me back its exact wording, in both languages.
2. Pairs never cross: a paragraph's pieces come in the same order in both languages.
3. Every piece has balanced tags, and every word keeps the formatting that it had.
4. Two pairs are combined only if they're identical and belong to the same client.
5. A paragraph that doesn't align convincingly stays whole, and the report tells me about it.
6. None of my work is lost: every paragraph is in the output, and my archive is never changed.
