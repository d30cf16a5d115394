cloud 1889..1980 depth 0.32026941 shots 404..2600
ash 2545..2992 depth 0.15569755
ash 3493..4004 depth 0.19568993
