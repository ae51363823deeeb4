// When two draws count as the same, from the narrowest margin to the widest. The less else there is
// to go by, and the more that a wrong "yes" would hide, the narrower it is.
//
// The 15% that flags a zone and the 15% that gives a run-on its zone are rules for the user, and
// stay with their claims in trend.stet and run_ons.stet. A meter's own wobble is `steps.Tolerance`.
import ./numbers { log_ratio }

// Within 5% of a zone's light draw. One such minute clears a heavy run, so this is no more than a
// valve wobbles by.
pub fn is_light(draw: Int, light: Int) -> Bool { (draw - light).abs() * 20 <= light }

// Within 6%. A run that's off the timetable has no time to go by, so its draw alone names its zone.
pub fn identifies(draw: Int, usual: Int) -> Bool { (draw - usual).abs() * 100 <= 6 * usual }

// A twelfth, which is about half of what gets a zone flagged. So it's too little to be the
// difference between a broken head and a sound one.
pub fn close_margin(level: Int) -> Int { level / 12 }

pub fn is_close(draw: Int, level: Int) -> Bool { (draw - level).abs() <= close_margin(level) }

// A tenth or more above the light draw. That's short of a flag, so that other use is looked for in
// every run that could get one.
pub fn is_heavy(draw: Int, light: Int) -> Bool { draw * 10 >= light * 11 }

// About a tenth apart, which leaves room for both valves to wobble. Neither is the usual draw, so
// it's the same either way round.
pub fn are_distinct(one: Int, other: Int) -> Bool { log_ratio(one, other) >= 0.1 }

// Within 15%. A run that has its time to vouch for it may differ by anything that isn't flagged.
pub fn is_alike(draw: Int, usual: Int) -> Bool { (draw - usual).abs() * 100 <= 15 * usual }

// Up to half as much again, which is what a broken head lets out.
pub fn could_be_broken(draw: Int, usual: Int) -> Bool { usual < draw <= usual * 3 / 2 }

// Under half, which is likelier to be a shower than a blocked head.
pub fn is_far_below(draw: Int, usual: Int) -> Bool { draw * 2 < usual }
