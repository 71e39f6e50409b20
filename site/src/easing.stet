// For whatever moves to its place a little at a time: a wall, the cart, the gate or an arm.
import shading { clamp }

pub fn approach(from: F32, goal: F32, step: F32) -> F32 { clamp(goal, from - step, from + step) }
