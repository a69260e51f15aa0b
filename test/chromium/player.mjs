// The page's driver. It runs in the page, before the page's own script, and leaves `player` there
// for the scenarios to use. It hands out the frames itself, so that a scenario doesn't depend on
// how fast the machine is.
export function takeOverPage() {
  let now = 0, waiting = new Map(), lastId = 0
  window.requestAnimationFrame = callback => (waiting.set(++lastId, callback), lastId)
  window.cancelAnimationFrame = id => waiting.delete(id)

  // Web Audio plays into a recording, and not into the air. It can start out suspended, as before a
  // browser allows sound, or interrupted, as Safari leaves it after a call.
  let recording = null
  const RealAudioContext = AudioContext
  window.AudioContext = class extends OfflineAudioContext {
    #state = player.soundState ?? "running"
    constructor() { super(1, 20 * 22050, 22050); recording = this }
    get state() { return this.#state }
    get currentTime() { return now / 1000 }
    async resume() { this.#state = "running" }
  }

  const find = selector => document.querySelector(selector)
  const settle = () => scheduler.postTask(() => {}, { priority: "background" })
  const player = window.player = {
    RealAudioContext,
    landings: [],
    text: selector => find(selector).textContent,
    picture: canvas => find(canvas).toDataURL(),
    style: (selector, part) => getComputedStyle(find(selector), part),
    async click(selector) { find(selector).click(); await settle() },

    // Returns false if the page stops the browser from acting on the event.
    async point(type, pointerType) {
      const pointer = { pointerId: 1, pointerType, bubbles: true, cancelable: true }
      const isAllowed = find("#scene").dispatchEvent(new PointerEvent(type, pointer))
      await settle()
      return isAllowed
    },

    async slide(label, value) {
      const slider = find(`[aria-label="${label}"]`)
      slider.value = value
      slider.dispatchEvent(new Event("input", { bubbles: true }))
      await settle()
    },

    // Gives the page a frame, a tenth of a second after the last.
    async frame() {
      now += 100
      const due = [...waiting.values()]
      waiting.clear()
      for (const callback of due) callback(now)
      await settle()
    },

    // Notes the time of each clack that the tally counts.
    async playUntil(isDone) {
      while (!isDone()) {
        if (now > 19000) throw new Error(`never happened: ${isDone}`)
        await this.frame()
        while (this.landings.length < Number(this.text("#clacks"))) this.landings.push(now / 1000)
      }
    },

    async playUntilVerdict(word) {
      await this.playUntil(() => this.text(".verdict strong") == word)
    },

    async colorOf(word) {
      await this.playUntilVerdict(word)
      return this.style(".verdict strong").color
    },

    // Notes how moments look as they're first shown, to compare with how they look on going back.
    notebook(look) {
      const notes = []
      return {
        notes,
        note: step => notes.unshift({ step, then: look() }),

        // Goes back to each, latest first.
        async findChangedSteps() {
          const changed = []
          for (const { step, then } of notes) {
            await player.slide("Moment", step)
            if (look() != then) changed.push(step)
          }
          return changed
        },
      }
    },

    // When each sound starts and how loud it gets. Sounds are parted by 20 ms of silence.
    async listen() {
      const samples = (await recording.startRendering()).getChannelData(0), sounds = []
      let lastHeard = -Infinity
      for (const [index, sample] of samples.entries()) {
        if (Math.abs(sample) < 0.002) continue
        const time = index / recording.sampleRate
        if (time - lastHeard > 0.02) sounds.push({ start: time, peak: 0 })
        sounds.at(-1).peak = Math.max(sounds.at(-1).peak, Math.abs(sample))
        lastHeard = time
      }
      return sounds
    },
  }
}
