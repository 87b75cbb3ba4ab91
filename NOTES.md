# Notes

## Rules that must always hold
1. A dish that mentions one of a student's synonyms is flagged for that student, unless that very
   mention is in a free-of phrase.
2. A may-contain phrase always counts as exposure to the allergen that it names.
3. A free-of phrase suppresses only the allergen that it names, and only at its own position.
4. Synonyms match in any case, and only as whole words.
5. Every flagged dish cites a phrase that really occurs in its text.
6. No student on the roster is skipped, and nobody is cleared because their list is missing.
