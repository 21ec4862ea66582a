record Hit
  u64 id fixed
  f32[24] samples
  f32 energy
end
array hits Hit 100_000

for i 100_000
  set p hits + i * sizeof(Hit)
  load u64 p + Hit.id
  chance 9/10
    store f32 p + Hit.energy
  end
end
