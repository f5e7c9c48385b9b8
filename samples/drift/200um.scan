# The baseline has drifted down by 0.01.
pathlength_um 200
250 0.23
260 0.59
270 0.19
330 -0.01
340 -0.01
end
