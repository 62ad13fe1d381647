Mill Lane, as of 2026-12-31

Birch Cottage, owned by Ben Ortiz
  Walking
    Route from the well along Upper, Lower: qualified on 2005-01-13
    Lower: qualified on 2005-01-13
      period 1984-05-01 to 2026-12-31, under Ada Finch, then Ben Ortiz
        15,327 days counted, 7,305 needed: completed on 2005-01-13
      unknown: 1996-01-01 to 1996-09-14 (258 days)
    Upper: qualified on 2005-01-13
      period 1984-05-01 to 2026-12-31, under Ada Finch, then Ben Ortiz
        15,327 days counted, 7,305 needed: completed on 2005-01-13
      unknown: 1996-01-01 to 1996-09-14 (258 days)
  Driving
    Route from the well along Upper, Lower: not qualified, lacks Upper
    Lower: qualified on 2005-07-15
      period 1984-05-01 to 2026-12-31, under Ada Finch, then Ben Ortiz
        15,144 days counted, 7,305 needed: completed on 2005-07-15
      unknown: 1996-01-01 to 1996-09-14 (258 days)
    Upper: clock running, 77% done, 1,612 days to go
      period 1984-05-01 to 2001-05-31, under Ada Finch, then Ben Ortiz
        5,982 days counted, 7,305 needed
        clock restarted on 2001-06-01: permission
      period 2011-06-01 to 2026-12-31, under Ben Ortiz
        5,693 days counted, 7,305 needed
        will complete on 2031-05-31 if every further day counts
      unknown: 1996-01-01 to 1996-09-14 (258 days)

Oak Farm, owned by Dee Rao
  Walking
    Route from the oak along Lower: not qualified, lacks Lower
    Lower: clock paused since 2024-07-01, 70% done, 2,159 days to go
      period 1995-01-01 to 2010-02-28, under Cy Marsh
        5,538 days counted, 7,305 needed
        clock restarted on 2010-03-01: a new owner, whose years aren't joined
      period 2010-03-01 to 2024-06-30, under Dee Rao
        5,146 days counted, 7,305 needed
        will complete on 2032-11-28 if every further day counts
      unknown: 2024-07-01 to 2026-12-31 (914 days)
      disputed: 2015-01-01 to 2015-03-31 (90 days)
    Upper: no clock running
      unknown: 1995-01-01 to 2026-12-31 (11,688 days)
  Driving
    Route from the oak along Lower: not qualified, lacks Lower
    Lower: clock paused since 2024-07-01, 29% done, 5,164 days to go
      period 1995-01-01 to 2010-02-28, under Cy Marsh
        5,538 days counted, 7,305 needed
        clock restarted on 2010-03-01: a new owner, whose years aren't joined
      period 2010-03-01 to 2018-08-19, under Dee Rao
        3,094 days counted, 7,305 needed
        clock restarted on 2018-08-20: an objection
      period 2018-08-21 to 2024-06-30, under Dee Rao
        2,141 days counted, 7,305 needed
        will complete on 2041-02-19 if every further day counts
      unknown: 2024-07-01 to 2026-12-31 (914 days)
    Upper: no clock running
      unknown: 1995-01-01 to 2026-12-31 (11,688 days)
