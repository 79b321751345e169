# Words Far Enough Apart

An HTTP service on Postgres that builds word lists for priming experiments from word association counts.
