"""Makes up large archives for the scripts. The seed is fixed, so every run has the same rows."""
import random

SETTERS, PUZZLES = ["Maja", "Olle", "Siv", "Bo"], ["Mini", "Maxi"]
ROWS_PER_PUZZLE = 100


def large(issues, rows_per_issue, clues_per_word):
    """Returns a file whose last issue is a draft. A few words are far more common than the rest."""
    rng = random.Random(1)
    words = ["".join(rng.choices("AEGIKLNORSTÅÄÖ", k=rng.randint(2, 10))) for _ in range(15000)]
    weights = [1 / (rank + 10) for rank in range(len(words))]
    rows = ["issue;setter;puzzle;answer;clue;draft;Notes"]
    for issue in range(1, issues + 1):
        for at, word in enumerate(rng.choices(words, weights, k=rows_per_issue)):
            setter, puzzle = divmod(at // ROWS_PER_PUZZLE, len(PUZZLES))
            clue, draft = f"Om {word} {rng.randint(1, clues_per_word)}", "yes" * (issue == issues)
            note = "p. 4" * (at == 0)
            rows.append(f"{issue};{SETTERS[setter]};{PUZZLES[puzzle]};{word};{clue};{draft};{note}")
    return "\n".join(rows)
