# The baseline has drifted up by about 0.05.
pathlength_um 1000
250 1.25
260 2.9
270 1.05
330 0.04
340 0.06
end
