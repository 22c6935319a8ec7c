# harvest

A Stet package that sets each time slot's activity level from a learned pattern of income and a limited store, so that a device keeps working through lean stretches.
