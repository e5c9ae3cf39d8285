neighborhood,type
Ash,Noise
Ash,Noise
Ash,Noise
Ash,Pothole
Ash,Pothole
Ash,Pothole
Ash,Pothole
Ash,Pothole
Ash,Pothole
Ash,Pothole
Ash,Pothole
Ash,Pothole
Ash,Pothole
Ash,Pothole
Ash,Pothole
Ash,Pothole
Ash,Pothole
Ash,Pothole
Ash,Pothole
Ash,Pothole
Ash,Pothole
Ash,Pothole
Ash,Pothole
Bay,Noise
Bay,Noise
Bay,Noise
Bay,Noise
Bay,Noise
Bay,Noise
Bay,Noise
Bay,Noise
Bay,Noise
Bay,Noise
Bay,Noise
Bay,Noise
Bay,Noise
Bay,Noise
Bay,Noise
Bay,Noise
Bay,Noise
Bay,Noise
Bay,Noise
Bay,Noise
Bay,Noise
Bay,Noise
Bay,Noise
Bay,Noise
Bay,Noise
Bay,Noise
Bay,Noise
Bay,Noise
Bay,Noise
Bay,Noise
Bay,Pothole
Bay,Pothole
Bay,Pothole
Bay,Pothole
Bay,Pothole
Bay,Pothole
Bay,Pothole
Bay,Pothole
Bay,Pothole
Bay,Pothole
Bay,Pothole
Bay,Pothole
Bay,Pothole
Bay,Pothole
Bay,Pothole
Bay,Pothole
Bay,Pothole
Bay,Pothole
Bay,Pothole
Bay,Pothole
Bay,Pothole
Bay,Pothole
Bay,Pothole
Bay,Pothole
Bay,Pothole
Bay,Pothole
Bay,Pothole
Bay,Pothole
Bay,Pothole
Bay,Pothole
Bay,Pothole
Bay,Pothole
Bay,Pothole
Bay,Pothole
Bay,Pothole
Bay,Pothole
Bay,Pothole
Bay,Pothole
Bay,Pothole
Bay,Pothole
Cove,Noise
Cove,Noise
Cove,Noise
Cove,Noise
Cove,Noise
Cove,Noise
Cove,Pothole
Cove,Pothole
Cove,Pothole
Cove,Pothole
Cove,Pothole
Cove,Pothole
Cove,Pothole
Dell,Noise
Dell,Noise
Dell,Noise
Dell,Noise
Dell,Noise
Dell,Noise
Dell,Noise
Dell,Noise
Dell,Noise
Dell,Noise
Dell,Noise
Dell,Noise
Dell,Noise
Dell,Noise
Dell,Noise
Dell,Noise
Dell,Noise
Dell,Noise
Dell,Noise
Dell,Noise
Dell,Noise
Dell,Noise
Dell,Noise
Dell,Noise
Dell,Noise
Dell,Noise
Dell,Noise
Dell,Noise
Dell,Noise
Dell,Noise
Dell,Noise
Dell,Noise
Dell,Noise
Dell,Noise
Dell,Noise
Dell,Noise
Dell,Noise
Dell,Noise
Dell,Noise
Dell,Noise
Dell,Noise
Dell,Noise
Dell,Noise
Dell,Noise
Dell,Noise
Dell,Noise
Dell,Noise
Dell,Noise
Dell,Noise
Dell,Noise
Dell,Pothole
Dell,Pothole
Dell,Pothole
Dell,Pothole
Dell,Pothole
Dell,Pothole
Dell,Pothole
Dell,Pothole
Dell,Pothole
Dell,Pothole
Dell,Pothole
Dell,Pothole
Dell,Pothole
Dell,Pothole
Dell,Pothole
Dell,Pothole
Dell,Pothole
Dell,Pothole
Dell,Pothole
Dell,Pothole
Dell,Pothole
Dell,Pothole
Dell,Pothole
Dell,Pothole
Dell,Pothole
Dell,Pothole
Dell,Pothole
Dell,Pothole
Dell,Pothole
Dell,Pothole
Dell,Pothole
Dell,Pothole
Dell,Pothole
Dell,Pothole
Dell,Pothole
Dell,Pothole
Dell,Pothole
Dell,Pothole
Dell,Pothole
Dell,Pothole
Dell,Pothole
Dell,Pothole
Dell,Pothole
Dell,Pothole
Dell,Pothole
Dell,Pothole
Dell,Pothole
Dell,Pothole
Dell,Pothole
Dell,Pothole
Dell,Pothole
Dell,Pothole
Dell,Pothole
Dell,Pothole
Dell,Pothole
Dell,Pothole
Dell,Pothole
Dell,Pothole
Dell,Pothole
Dell,Pothole
