// A script goes on after a failure, so that one run reports them all.
export function fail(title, fault) {
  console.error(`${title}: ${fault}`);
  process.exitCode = 1;
}

export function check(title, actual, expected) {
  const [seen, wanted] = [actual, expected].map(it => JSON.stringify(it));
  if (seen !== wanted) fail(title, `it's ${seen}, and not ${wanted}`);
}
