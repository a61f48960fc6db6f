import ../test/plain
import ./faults { each_fault_of, fault_count }
import ./photo { Photo }
import ./samples { any_empty_pixels, any_pixels, block_judge_of, has_lane }
import ./layout { Region }

test "each lane has the plain version's faults" (lanes: Lanes, region: Region, criteria: Criteria) {
  block = any_pixels(64, 1, criteria.levels)
  empty = any_empty_pixels(block)
  var found: [Lanes; fault_count] = [0; fault_count]
  judge = block_judge_of(criteria, Planes.new(empty))
  each_fault_of(region, fault => {
    found[Int(fault)] = judge.faulty(Planes.new(block), lanes, fault)
  })

  for lane in 0..64 {
    color = plain.color_at(Photo.new(64, 1, block), lane, 0)
    behind = plain.color_at(Photo.new(64, 1, empty), lane, 0)
    for fault in Fault.all {
      expect has_lane(found[Int(fault)], lane)
        == (has_lane(lanes, lane) and plain.is_faulty(color, behind, region, fault, criteria))
    }
  }
}
