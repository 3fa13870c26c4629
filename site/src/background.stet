// Deals a night in a worker, so that the page can go on meanwhile.
import worker
import ./deal { Deal }
import ./dealer { Dealt }

// A bed has to be ready in five seconds, and this leaves a slow phone time to deal it itself.
const worker_patience = 2s

// A worker's script has to be downloaded, which may fail or never end. Then the page deals.
pub fn deal_night(deal: Deal) -> Dealt {
  answer = await race(
    () => await worker.run(() => Dealt(deal)),
    () => {
      await sleep(worker_patience)
      none
    },
  )

  if answer is some(night) { return night }
  night = Dealt(deal)

  // Presses have been held up meanwhile, and have to arrive before the bed is ready.
  await sleep(50ms)
  night
}
