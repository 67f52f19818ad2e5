// The calls into legacy/boarding.py. old_module.py answers this port.
import ./roster { HostId, Roster }
import ./trips { Trip }

pub port OldModule {
  // For each trip, the hosts that pass the suitability check.
  suitable_hosts(school: Roster, trips: [Trip]) readonly -> List<List<HostId>>
    guarded claim result.size == trips.size
    guarded claim result.all(hosts => hosts.all(host => host < school.hosts.size))

  // For each trip, the host that the old method finds for each night. `standing` is laid out the
  // same way, and has the beds that it must keep.
  place_night_by_night(school: Roster, trips: [Trip], standing: [List<HostId?>]) readonly
    -> List<List<HostId?>>
}
