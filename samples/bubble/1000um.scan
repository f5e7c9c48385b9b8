# DNA. The peak is too strong for this pathlength.
pathlength_um 1000
230 1.3200
240 1.6000
250 1.9720
260 2.1000
270 1.8760
280 1.4500
290 0.6400
300 0.1200
end
