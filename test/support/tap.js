// Runs before the page, and records whatever it sends to the loudspeaker.
globalThis.tap = { context: null, newest: null, blocks: [] };

// A context is `tap.newest` as soon as it's made, and `tap.context` once it has a sound connected.
globalThis.AudioContext = class extends AudioContext {
  constructor(...options) {
    super(...options);
    tap.newest = this;
  }
};

const destination = Object.getOwnPropertyDescriptor(BaseAudioContext.prototype, "destination");
const splitters = new WeakMap();

Object.defineProperty(BaseAudioContext.prototype, "destination", {
  get() {
    if (!splitters.has(this)) splitters.set(this, split(this));
    return splitters.get(this);
  },
});

function split(context) {
  const splitter = new GainNode(context);
  splitter.connect(destination.get.call(context));
  tap.context = context;
  context.audioWorklet.addModule("recorder.js").then(() => {
    const recorder = new AudioWorkletNode(context, "recorder", { numberOfOutputs: 0 });
    recorder.port.onmessage = ({ data }) => tap.blocks.push(data);
    splitter.connect(recorder);
  });

  return splitter;
}
