// The parts of the sample stock that the scripts use, by the titles that the page gives them.
export const iwaWheel = "Iwa Trail 16×7.0J +35";
export const steelWheel = "Hagane Steel 16×6.5J +40";
export const midoriTire = "Midori Eco 205/55R16 91";
export const [iwaSet, steelSet] = [iwaWheel, steelWheel].map(wheel => `${wheel} with ${midoriTire}`);

const wheelTitle = it => `${it.name} ${it.diameter}×${it.width.toFixed(1)}J +${it.offset}`;
const tireTitle = it => `${it.name} ${it.width}/${it.aspect}R${it.rim_diameter} ${it.load_index}`;

// The line of a saved stock that lists one of those.
export function lineOf(stock, title) {
  return stock.wheels.lines.find(line => wheelTitle(line.part) === title)
    ?? stock.tires.lines.find(line => tireTitle(line.part) === title);
}
