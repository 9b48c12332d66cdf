Esta mañana el tren llegó tarde a la estación. Mi hermano está en el andén con su maleta.
Él no sabe que el camión de la mudanza está esperando en la calle. ¿Qué vamos a hacer?
Yo sé que esta ciudad es grande, pero no sé dónde está el mercado. ¿Dónde vives tú?
La casa donde nació mi madre está en el campo. Esta casa tiene más de cien años.
El niño está jugando en el jardín y la niña está leyendo una canción de su abuela.
¿Qué quieres comer? Creo que hay jamón, limón y un poco de pan. También hay café.
Si llueve, el partido se juega mañana. Si hace sol, vamos al río con tu perro.
Ella dijo que sí. Él dijo que no. Yo no sé si tienen razón.
¿Cómo se llama tu amigo? Se llama Ramón, y es tan alto como su padre.
¿Cómo está tu madre? Está muy bien, gracias. Esta semana está trabajando en Málaga.
Ayer el médico habló con mi padre. Yo hablo con él todos los días.
Él habló de la situación con mucha atención. Yo hablo poco cuando estoy cansado.
¿Cuándo empieza la reunión? Empieza cuando llegue el señor García.
¿Dónde está la información? Está en la mesa, debajo de esta carta.
El año pasado la compañía abrió una oficina en esta región del país.
Tú tienes la solución en tu cuaderno. Mi explicación es más fácil que la del libro.
Esta tarde el avión sale a las cinco. El piloto está hablando con la tripulación.
No sé qué decir. Sé que la decisión es difícil, y que el tiempo se acaba.
¿Qué hora es? Son las tres, y el museo todavía está cerrado.
Aquí se come bien. El pequeño restaurante donde cenamos está en la plaza.
