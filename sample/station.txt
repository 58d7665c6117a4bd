# Minato, an imaginary terminal. The main line has an inbound and an outbound track, and the
# single-track branch comes in beside platforms 3 and 4.
margin 1m
dwell 3m
layover 30m

lines Main Branch
sections MainIn MainOut Single    # approach tracks
sections North Cross South Yard   # groups of points in the throat

platform 1 12 cars
platform 2 12 cars
platform 3 10 cars
platform 4 6 cars
siding S1 12 cars
siding S2 6 cars

path In1  from Main to 1 takes 60s via MainIn North
path In2  from Main to 2 takes 60s via MainIn North
path In2x from Main to 2 takes 90s via MainIn Cross
path In3  from Main to 3 takes 90s via MainIn Cross South

path Out1 from 1 to Main takes 90s via North Cross MainOut
path Out2 from 2 to Main takes 60s via Cross MainOut
path Out3 from 3 to Main takes 60s via South MainOut

path B3 between Branch and 3 takes 60s via Single South
path B4 between Branch and 4 takes 60s via Single

path 1-S1 between 1 and S1 takes 2m via North Yard
path 2-S1 between 2 and S1 takes 2m via North Yard
path 3-S2 between 3 and S2 takes 2m via South
path 4-S2 between 4 and S2 takes 2m via South
