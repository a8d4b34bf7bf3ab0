# Blaming the Test Rig

An HTTP service that dispatches camera tests, and swaps equipment between retries to tell faulty
equipment from faulty firmware.
