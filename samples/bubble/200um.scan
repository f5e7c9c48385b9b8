# DNA, with a bubble in the drop that makes every reading low.
pathlength_um 200
230 0.2376
240 0.3150
250 0.4824
260 0.5400
270 0.4392
280 0.2610
290 0.1152
300 0.0216
end
