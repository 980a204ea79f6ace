# Where This Figure Comes From

Cuts a Python script down to the statements that can influence one figure.
