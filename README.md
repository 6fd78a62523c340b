# Did the Barrier Help

An HTTP service that summarizes roadside sound levels, and measures how much quieter a noise barrier
made each yard.
