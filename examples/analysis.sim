# An analysis: read each event's 20 tracks, refit one in ten from its hits, and then rescan them all.
record Event
  u64 id fixed
  u32 run
  u16 block
  f64 time
  u32 trigger
  f32[3] vertex
  u8 quality
  f64 energy
  u16 pileup
  f32 missing_pt
  u8 stream
  f64 weight
end

record Track
  u64 id fixed
  u32 event
  f32 pt
  f64 chi2
  u8 algorithm
  u16 flags
  f32 d0
  f32 d0_error
  f64 time
  f32 time_error
  i8 charge
  u8 layers
  f64 length
  f32 z0
  f32 z0_error
  u32 seed
  i16 vertex
  f64 vx
  f64 vy
  f64 vz
  f32 eta
  f32 eta_error
  u8 pixel_hits
  u8 strip_hits
  u16 lost_hits
  f32[5] covariance
  f64 mass
  i32 species
  f32 de_dx
  u8 quality
  u64 pattern
  f32 inner_x
  f32 inner_y
  f32 inner_z
  u16 inner_module
  f32 phi
  f32 phi_error
  f64 curvature
  u8 loops
  f32 outer_x
  f32 outer_y
  f32 outer_z
  u16 outer_module
  u32 first_hit
  f64 calo_energy
  f32 isolation
  u8 muon_stations
  i16 jet
  f64 likelihood
  f32 beta
  u16 freedom
  u32 parent
  f32[3] kink
  u8 shared_hits
  f64 energy
  i32 truth
  f32 purity
  u16 version
  f64 weight
  u8 status
end

record Hit
  u64 id fixed
  u16 module
  f32 x
  u8 layer
  f64 time
  u32 channel
  f32 x_error
  u16 width
  f64 drift
  f32 y
  f32 y_error
  u8 flags
  f32[4] samples
  i16 pedestal
  f64 gain
  u32 cluster
  f32 z
  f32 z_error
  u8 side
  f64 charge
end

array events Event 1_000_000
array tracks Track 20_000_000
array hits Hit 50_000_000

for i 1_000_000
  set e events + i * sizeof(Event)
  load u32 e + Event.trigger
  load u8 e + Event.quality
  load f64 e + Event.weight
  for j 20
    set t tracks + 20 * i * sizeof(Track) + j * sizeof(Track)
    load f32 t + Track.pt
    load i8 t + Track.charge
    load f32 t + Track.eta
    load f32 t + Track.phi
    load f64 t + Track.energy
    chance 1/10
      load f64 t + Track.chi2
      load f32 t + Track.d0
      load f32 t + Track.z0
      load f32[5] t + Track.covariance
      load u32 t + Track.first_hit
      load u16 t + Track.freedom
      for k 8
        random n 50_000_000
        set h hits + n * sizeof(Hit)
        load f32 h + Hit.x
        load f32 h + Hit.y
        load f32 h + Hit.z
      end
    end
  end
end

for i 20_000_000
  set t tracks + i * sizeof(Track)
  load f32 t + Track.pt
  load f32 t + Track.isolation
  load f64 t + Track.weight
end
