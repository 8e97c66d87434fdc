# Notes

## Open questions
- **Is a passage any run of tokens, or whole lines?** The spec doesn't say. Here it's whole logical
  lines, since those can be moved to a helper. So a long expression that was pasted into two
  different kinds of statement isn't found.
- **How short can a copy be?** The spec gives no size. It's 50 tokens, unless `--min-tokens` says
  otherwise.
- **Is a docstring a comment?** Here it's a literal, as it is to tokenize. Rewording one changes no
  match, but adding one to a single copy splits the match there.
- **Is a `# coding:` line a comment?** It's ignored if the code is valid UTF-8. Otherwise it says how
  to read the file, so changing it there can change the result.

## Rules that must always hold
1. Within a match, each name corresponds to exactly one name in the other copy, and only names and
   literals differ.
2. A passage is never matched with text that overlaps it.
3. Changing comments or blank lines never changes which passages are called copies.
4. No copy is missed, and no family is printed that a larger one already contains.
5. The table shows everything that differs between the copies, and nothing that doesn't.
6. A file that couldn't be searched is never passed over in silence.
