# Bringing Home the Bell

A terminal game: move a new church bell through a steep village on log rollers.
