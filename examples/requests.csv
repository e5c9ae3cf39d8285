neighborhood,type
Harbor,Missed trash
Oak Park,Pothole
Harbor,Missed trash
Downtown,Pothole
Riverside,Street light
Downtown,Pothole
Downtown,Street light
University,Noise
Quarry,Rodents
Riverside,Missed trash
Downtown,Noise
Harbor,Noise
Downtown,Noise
Downtown,Pothole
Harbor,Street light
Harbor,Missed trash
Harbor,Missed trash
Harbor,Noise
Airport,Rodents
Millbrook,Missed trash
Old Town,Noise
Old Town,Noise
University,Pothole
Millbrook,Pothole
Oak Park,Street light
Downtown,Noise
Oak Park,Pothole
Quarry,Pothole
Downtown,Missed trash
University,Noise
Downtown,Pothole
Oak Park,Street light
Downtown,Noise
Downtown,Noise
Millbrook,Noise
Riverside,Pothole
Downtown,Street light
Downtown,Missed trash
Downtown,Pothole
Downtown,Noise
Quarry,Street light
Old Town,Graffiti
Downtown,Pothole
Millbrook,Missed trash
Downtown,Rodents
Downtown,Noise
University,Pothole
Old Town,Noise
Downtown,Missed trash
Downtown,Missed trash
Old Town,Pothole
Oak Park,Pothole
Riverside,Street light
Downtown,Noise
Oak Park,Street light
Downtown,Noise
University,Graffiti
Downtown,Rodents
North Hills,Missed trash
Old Town,Noise
Downtown,Rodents
Downtown,Missed trash
Downtown,Street light
Riverside,Pothole
Downtown,Missed trash
Downtown,Noise
Riverside,Street light
Riverside,Noise
Oak Park,Noise
Downtown,Noise
Harbor,Noise
Downtown,Pothole
Riverside,Noise
Old Town,Graffiti
Quarry,Missed trash
University,Missed trash
Downtown,Noise
Downtown,Graffiti
University,Rodents
Downtown,Missed trash
Harbor,Street light
Old Town,Rodents
Downtown,Missed trash
University,Graffiti
University,Missed trash
Millbrook,Graffiti
Old Town,Missed trash
North Hills,Graffiti
Old Town,Street light
North Hills,Missed trash
Riverside,Pothole
Riverside,Missed trash
Downtown,Missed trash
Airport,Graffiti
University,Pothole
University,Missed trash
Harbor,Street light
Downtown,Street light
Downtown,Missed trash
Harbor,Noise
University,Pothole
Riverside,Graffiti
Downtown,Noise
Old Town,Missed trash
Downtown,Noise
North Hills,Missed trash
Harbor,Graffiti
Old Town,Missed trash
Downtown,Pothole
Millbrook,Graffiti
North Hills,Pothole
Riverside,Pothole
Downtown,Pothole
Millbrook,Street light
University,Rodents
Old Town,Noise
Harbor,Noise
Downtown,Pothole
Riverside,Pothole
Old Town,Street light
Quarry,Pothole
Downtown,Noise
North Hills,Noise
University,Missed trash
Old Town,Street light
Downtown,Noise
Harbor,Noise
Millbrook,Noise
Downtown,Noise
Riverside,Pothole
Riverside,Missed trash
Millbrook,Rodents
University,Noise
Harbor,Noise
Downtown,Pothole
University,Noise
Old Town,Pothole
University,Pothole
Riverside,Street light
Old Town,Street light
North Hills,Noise
Oak Park,Missed trash
Downtown,Pothole
Riverside,Graffiti
Old Town,Missed trash
North Hills,Street light
Oak Park,Pothole
Riverside,Noise
University,Street light
Riverside,Missed trash
Downtown,Graffiti
Quarry,Rodents
Harbor,Street light
Old Town,Graffiti
North Hills,Pothole
Downtown,Pothole
Riverside,Street light
Harbor,Noise
Millbrook,Noise
Millbrook,Noise
Old Town,Street light
Downtown,Noise
Harbor,Missed trash
Millbrook,Missed trash
Oak Park,Pothole
Oak Park,Noise
Downtown,Missed trash
Old Town,Street light
Riverside,Pothole
Millbrook,Missed trash
Old Town,Pothole
Millbrook,Graffiti
Downtown,Street light
Oak Park,Pothole
Riverside,Noise
Harbor,Pothole
Riverside,Noise
Quarry,Pothole
Old Town,Street light
Riverside,Pothole
University,Noise
Harbor,Pothole
Oak Park,Graffiti
Old Town,Pothole
Downtown,Pothole
Millbrook,Graffiti
Harbor,Pothole
Downtown,Missed trash
Oak Park,Noise
University,Noise
Downtown,Noise
University,Pothole
Old Town,Missed trash
Downtown,Street light
Downtown,Pothole
Downtown,Noise
Harbor,Pothole
Old Town,Pothole
Harbor,Noise
Downtown,Missed trash
Riverside,Missed trash
Millbrook,Missed trash
North Hills,Noise
University,Street light
North Hills,Pothole
Old Town,Graffiti
Downtown,Rodents
North Hills,Noise
Downtown,Missed trash
Downtown,Noise
Millbrook,Pothole
Millbrook,Noise
Old Town,Missed trash
Downtown,Noise
University,Graffiti
Oak Park,Noise
Harbor,Street light
Harbor,Missed trash
Downtown,Noise
Downtown,Noise
Riverside,Pothole
Riverside,Noise
Downtown,Noise
Millbrook,Rodents
Oak Park,Noise
Downtown,Rodents
Harbor,Street light
Old Town,Pothole
Harbor,Pothole
Riverside,Noise
University,Street light
Downtown,Pothole
University,Pothole
Downtown,Noise
Harbor,Noise
North Hills,Street light
University,Street light
Riverside,Pothole
Riverside,Pothole
Quarry,Street light
Downtown,Graffiti
University,Street light
Millbrook,Pothole
North Hills,Graffiti
University,Street light
University,Pothole
University,Noise
Old Town,Pothole
Downtown,Pothole
Riverside,Missed trash
Downtown,Graffiti
University,Pothole
Riverside,Missed trash
Harbor,Pothole
Airport,Missed trash
University,Street light
Quarry,Noise
Riverside,Street light
Downtown,Pothole
Downtown,Noise
Old Town,Noise
Downtown,Graffiti
Riverside,Pothole
Oak Park,Missed trash
Airport,Missed trash
Millbrook,Noise
Riverside,Street light
Downtown,Graffiti
Downtown,Pothole
Downtown,Pothole
Riverside,Noise
Oak Park,Pothole
Harbor,Missed trash
Old Town,Pothole
Riverside,Missed trash
Old Town,Missed trash
Old Town,Noise
Downtown,Noise
Downtown,Street light
Old Town,Graffiti
University,Noise
Quarry,Graffiti
Downtown,Graffiti
Harbor,Pothole
Quarry,Noise
Harbor,Graffiti
University,Pothole
Quarry,Street light
Riverside,Noise
Riverside,Pothole
Downtown,Noise
Harbor,Noise
Harbor,Missed trash
Harbor,Noise
Riverside,Pothole
University,Missed trash
Airport,Rodents
University,Noise
Downtown,Graffiti
Millbrook,Missed trash
Old Town,Noise
University,Missed trash
Riverside,Missed trash
University,Noise
Downtown,Rodents
Oak Park,Graffiti
Downtown,Noise
Old Town,Pothole
Riverside,Noise
Harbor,Noise
Downtown,Missed trash
Riverside,Missed trash
Old Town,Pothole
Downtown,Pothole
University,Street light
Downtown,Noise
Millbrook,Missed trash
University,Noise
Harbor,Noise
Millbrook,Pothole
Riverside,Rodents
Old Town,Missed trash
University,Graffiti
Harbor,Pothole
Downtown,Graffiti
Downtown,Noise
Riverside,Pothole
University,Pothole
University,Noise
Downtown,Missed trash
Downtown,Pothole
University,Missed trash
Old Town,Noise
Old Town,Missed trash
Old Town,Noise
University,Missed trash
Oak Park,Graffiti
Oak Park,Pothole
Millbrook,Pothole
Old Town,Pothole
Oak Park,Graffiti
Downtown,Pothole
Old Town,Pothole
Old Town,Pothole
Downtown,Missed trash
Millbrook,Missed trash
Millbrook,Missed trash
Downtown,Street light
North Hills,Noise
Downtown,Pothole
Harbor,Missed trash
Oak Park,Missed trash
Millbrook,Noise
Riverside,Street light
Downtown,Noise
University,Graffiti
Downtown,Missed trash
Downtown,Street light
Riverside,Noise
Downtown,Street light
Harbor,Street light
Old Town,Pothole
Oak Park,Missed trash
Harbor,Missed trash
University,Missed trash
Oak Park,Pothole
Millbrook,Missed trash
Millbrook,Street light
Millbrook,Graffiti
Oak Park,Missed trash
Harbor,Missed trash
Millbrook,Pothole
Old Town,Noise
University,Rodents
Old Town,Noise
Downtown,Pothole
Old Town,Rodents
Downtown,Pothole
Downtown,Missed trash
University,Noise
Downtown,Pothole
Riverside,Graffiti
Downtown,Noise
Downtown,Noise
Downtown,Missed trash
Riverside,Noise
Downtown,Noise
Downtown,Street light
Old Town,Missed trash
Millbrook,Pothole
Downtown,Graffiti
Oak Park,Pothole
Riverside,Rodents
Harbor,Noise
Downtown,Graffiti
Millbrook,Pothole
Harbor,Pothole
Old Town,Rodents
Riverside,Noise
Downtown,Pothole
Old Town,Street light
University,Missed trash
Downtown,Noise
Old Town,Noise
North Hills,Pothole
Riverside,Rodents
Downtown,Missed trash
Downtown,Street light
Downtown,Street light
Millbrook,Street light
Downtown,Noise
University,Noise
Harbor,Pothole
Oak Park,Missed trash
North Hills,Pothole
Millbrook,Pothole
Oak Park,Noise
Millbrook,Noise
Harbor,Missed trash
Downtown,Street light
Old Town,Pothole
Downtown,Pothole
Harbor,Missed trash
Old Town,Missed trash
Downtown,Pothole
Harbor,Rodents
Millbrook,Missed trash
Downtown,Pothole
University,Noise
Riverside,Pothole
Downtown,Rodents
Millbrook,Noise
Riverside,Pothole
Old Town,Missed trash
Old Town,Pothole
Old Town,Missed trash
Downtown,Noise
University,Pothole
Oak Park,Missed trash
University,Pothole
Millbrook,Noise
Downtown,Noise
University,Missed trash
Downtown,Pothole
Millbrook,Missed trash
Downtown,Noise
Downtown,Noise
Old Town,Noise
Oak Park,Pothole
Harbor,Missed trash
University,Street light
Old Town,Pothole
Old Town,Noise
Old Town,Missed trash
Quarry,Street light
University,Missed trash
Downtown,Pothole
Old Town,Missed trash
Downtown,Pothole
Harbor,Street light
Millbrook,Missed trash
Downtown,Street light
North Hills,Missed trash
Old Town,Pothole
Downtown,Missed trash
Quarry,Pothole
University,Street light
Downtown,Graffiti
Riverside,Noise
Downtown,Noise
Riverside,Missed trash
Old Town,Graffiti
Old Town,Pothole
Downtown,Rodents
Downtown,Graffiti
Harbor,Missed trash
Riverside,Noise
Oak Park,Rodents
Millbrook,Missed trash
Downtown,Street light
Old Town,Graffiti
Downtown,Missed trash
Millbrook,Noise
Riverside,Noise
Downtown,Noise
Quarry,Graffiti
Riverside,Pothole
University,Street light
Old Town,Missed trash
Millbrook,Noise
Downtown,Pothole
Downtown,Pothole
Riverside,Noise
Harbor,Noise
Riverside,Pothole
Riverside,Noise
University,Noise
Oak Park,Missed trash
Harbor,Pothole
Riverside,Missed trash
