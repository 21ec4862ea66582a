# A physicist's cut: read each particle's charge and momentum, and look closely at one in 200.
record Particle
  u64 id fixed
  f32 px
  f64[3] vertex
  f32 py
  f32[15] covariance
  f32 pz
  f64 time
  i8 charge
  f64 weight
  u8[20] detector_hits
end

array particles Particle 1_000_000

for i 1_000_000
  set p particles + i * sizeof(Particle)
  load i8 p + Particle.charge
  load f32 p + Particle.px
  load f32 p + Particle.py
  load f32 p + Particle.pz
  chance 1/200
    load f64[3] p + Particle.vertex
    load f32[15] p + Particle.covariance
    store f64 p + Particle.weight
  end
end
