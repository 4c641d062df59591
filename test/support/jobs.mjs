// A saved stock with a job in each of these states, whose names, plates and prices are as long as
// they can be. Each line has up to 200 of the jobs.
export function stockWithJobs(states) {
  const name = at => `${"W".repeat(38)}${10 + at}`;
  const parts = {
    wheel: { diameter: 17, width: 7, offset: 40, bolts: "five_114", bore: 73.1, max_load: 760 },
    tire: { width: 205, aspect: 50, rim_diameter: 17, load_index: 93, narrowest_rim: 5.5, widest_rim: 7.5 },
  };
  const item = (kind, id) => ({ id, part: { name: name(id), ...parts[kind] }, price: 999_999 });
  const jobs = states.map((state, at) => {
    const [number, id] = [at + 1, Math.floor(at / 200) + 1];
    const plate = `${number}`.padStart(20, "W");
    const [wheel, tire] = [item("wheel", id), item("tire", id)];
    const terms = { agreed_at: "2027-01-08T00:00:00Z", plate, model: "nagare", wheel, tire };
    return { number, terms, state, date: "2027-01-08" };
  });

  const ids = [...new Set(jobs.map(job => job.terms.wheel.id))];
  const held = id => 4 * jobs.filter(job => job.state === "held" && job.terms.wheel.id === id).length;
  const shelf = kind => ({
    lines: ids.map(id => ({ ...item(kind, id), count: 900, held: held(id) })),
    next_id: ids.length + 1,
  });
  return { wheels: shelf("wheel"), tires: shelf("tire"), book: { jobs } };
}

export const fitted = { fitted: { limits: {}, was_held: false } };
