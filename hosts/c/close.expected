done
refused
done
done
refused
done
