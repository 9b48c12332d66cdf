Esta casa es grande. Me gusta esta casa, y ésta también. El niño está en la estación.
Él escribió 12 veces a ana@x.es: «anticonstitucionalísimamentelarguísimo, está bien».
ΟΔΟΣ οδός mp3 el
