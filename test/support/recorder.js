// On the audio thread, a busy machine can delay a block of samples but can't lose one.
registerProcessor("recorder", class extends AudioWorkletProcessor {
  process([[samples]]) {
    this.port.postMessage(samples ? [...samples] : Array(128).fill(0));
    return true;
  }
});
