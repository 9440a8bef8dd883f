# lostmatch

Ranks found items against lost property claims by description, place and date, and leaves close
calls for a clerk to review.
