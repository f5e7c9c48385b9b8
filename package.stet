stet 55

limits
  // The caller names the folder. The grant that pathlength.stet makes keeps each call inside it.
  may read anything
  only pathlength may use system.any_path
