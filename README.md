# flywheel

A frame synchroniser that turns a weather satellite's noisy bit stream back into scan lines.
