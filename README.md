# peak-hour

Rolls short-interval vehicle counts into turning tables and a common peak hour for a street corridor.
