# DNA
pathlength_um 200
230 0.2644
240 0.3497
250 0.5364
260 0.5997
270 0.4884
280 0.2897
290 0.1284
300 0.0237
end
