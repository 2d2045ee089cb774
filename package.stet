stet 56 sha384:658c0ceddce032c2ec93ad0d6c2df790ca35b82e3f3ce2910de0543e517042ed50e513aa28f6096ac7d51be6bb79e9c1

// The sites that the page may load from or send to. It checks each address against this as it runs (stet doc NEEDS, Pages).
limits site
  may connect to self

  // keeping.stet decides whose leg it is and when it's kept, so nothing may go round it.
  only site/src/keeping, site/src/tour may use site/src/lab.move_to, site/src/lab.set_vessels, site/src/lab.return_to
  only site/src/keeping may use site/src/tour.stop_where_it_is, site/src/work.to_storage

ui site/
